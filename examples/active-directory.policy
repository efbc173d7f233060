# Three of the four classes, as Active Directory asks.
class lower a-z
class upper A-Z
class digit 0-9
class symbol !-/ :-@ [-` {-~

min-length 8
max-length 14
at-least-classes 3 lower upper digit symbol
