normalize NFC

word class name
  start a..z
  continue a..z -

operators - > ->
