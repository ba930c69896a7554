expect parse(" 42 ") == 42 and parse("99999999") == 99_999_999
expect parse(each("", "0", "-3", "1.5", "abc", "100000000", "99999999999999999999999")) is none
expect of_the_day(time.parse("2027-01-08T23:59:00Z") else panic("not a time")) == 20_270_108
