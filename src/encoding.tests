expect encode("eyJhbGci.e30=/x-_") == "eyJhbGci.e30=/x-_"
expect encode(`a b"c,d;e\f%g+h`) == "a%20b%22c%2Cd%3Be%5Cf%25g%2Bh"
expect encode("é\r\n") == "%C3%A9%0D%0A"

expect decode("a+b%20%c3%a9") == "a+b é"
expect decode(each("%", "%4", "%zz", "%C3")) is none
