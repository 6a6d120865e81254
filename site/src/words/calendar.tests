expect [0, 1, 5, 6, 9, 10, 13].map(day => date(day))
  == ["26 June", "3 July", "31 July", "7 August", "28 August", "4 September", "25 September"]

expect date(14) == "2 October"
expect short_date(11) == "11 Sep"
