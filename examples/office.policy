# A password may use any character that's in a class.
class lower a-z
class upper A-Z
class digit 0-9
class non-letter !-@ [-` {-~

min-length 8
max-length 10
at-least 1 lower
at-least 1 upper
at-least 1 digit
at-least 1 non-letter
max-repeat 2
ban 1234
ban-any-case password
ban-any-case qwerty
