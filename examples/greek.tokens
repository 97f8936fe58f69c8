# A weekend language with Greek names and mathematical operators.
normalize NFKC

word class name
  start L _ ∂ ∞
  continue L Mn Nd _ · ′ ₀..₉
  except λ

word class number
  start 0..9
  continue 0..9

operator class math
  start Sm except U+0000..U+007F

keywords λ let in μ
operators + - < > = -> <- == · . ... ( )
