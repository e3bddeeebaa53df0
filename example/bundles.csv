bundle,sku,quantity,list_price
TEA-SET,TEAPOT,1,34.00
TEA-SET,MUG,2,8.00
