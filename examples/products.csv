sku,name,stock,price
cup,Espresso cup,400,650
mug,"Mug, blue",400,900
pot,Teapot,400,2400
tea,Green tea,400,480
