# The shop of checkout.txt, letting go of the tea row before the slow work.

transaction gift_checkout times 40 every 15
  update products mug|cup|pot stock -= 1
  update products tea stock -= 1
  insert orders gift-$n sku = mug|cup|pot, status = paid
  release products tea
  work for 6  # charge the card
commit

transaction tea_checkout at 1 times 60 every 10
  update products tea stock -= 1
  check products tea stock >= 0
  insert orders tea-$n sku = tea, status = paid
commit

transaction browse times 300 every 2
  read products mug|cup|pot
commit

transaction stocktake at 100 times 2 every 250
  read products tea
  release products tea
  work for 40  # build the spreadsheet
commit
