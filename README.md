# starcheck

Checks a variable star report in the AAVSO Extended File Format, and lists its problems by line.
