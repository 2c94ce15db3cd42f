# Two checkouts that have both checked the stock can't both go on to update it.

transaction checkout times 200 every 5 retry 3 pause 4
  check products tea stock >= 1
  work for 6  # charge the card
  update products tea stock -= 1
commit
