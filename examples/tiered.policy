# The longer a password is, the less is asked of it.
class lower a-z
class upper A-Z
class digit 0-9
class symbol !-/ :-@ [-` {-~

min-length 8
max-length 24
if-shorter-than 12 at-least 1 symbol
if-shorter-than 16 at-least 1 digit
if-shorter-than 20 at-least-classes 2 lower upper
