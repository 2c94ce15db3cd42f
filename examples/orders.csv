id,sku,status
1,mug,shipped
2,tea,paid
