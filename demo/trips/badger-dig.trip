; The dig that broke through.
*cave badger
A3 A4 003.1 112.5 +02  ; A4 is otter's cairn
