; Badger Pot, entrance series. Tape and compass.
*cave badger
A1 A2 12.50 045 -30  ; from the bolt on the ash tree
A2 A3  8.05 090 -05
