"""Checks a finding's example by scanning it again with the model."""
import unicodedata

from program import unquote_all


def are_words(design, tokens):
    return all(design.is_word(*token) for token in tokens)


def is_short_keyword_then_word(design, tokens):
    (kind, text), (next_kind, _), *others = tokens
    is_short_keyword = kind == "keyword" and len(text) == 1
    return is_short_keyword and next_kind in design.classes and are_words(design, tokens) and not others


def fusion_title(design, tokens):
    if is_short_keyword_then_word(design, tokens):
        return f"keyword {tokens[0][1]} then {tokens[1][0]} can fuse"
    names = [
        f"{kind} {text}" if design.is_listed_operator(text) else "a keyword" if kind == "keyword" else kind
        for kind, text in tokens
    ]
    return " then ".join(names) + " can fuse"


def check_example(design, found):
    first, second = found.first, found.second
    for label, texts, tokens in first, second:
        favorite = label.split()[1] if label.startswith("if ") else None
        assert tokens == [token for text in texts for token in design.scan(text, favorite)], found

    assert first.tokens != second.tokens, found
    if found.section == "Overlaps":
        assert first.texts == second.texts, found
    elif found.section == "Fusions":
        texts = [text for _, text in first.tokens]
        spaced = " ".join(texts)
        assert first[:2] == (("apart", [spaced]) if design.scan(spaced) == first.tokens else ("each alone", texts))
        assert second.texts == ["".join(texts)], found
        assert unquote_all(found.title) == fusion_title(design, first.tokens), found
    else:
        assert [unicodedata.normalize(design.form, text) for text in first.texts] == second.texts, found
