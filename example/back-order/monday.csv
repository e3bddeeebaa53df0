order_id,sku,quantity,unit_price,ship_name,ship_street,ship_city,ship_region,discount,tax,shipping,total
1,SENCHA,2,6.00,Ann Lee,1 Elm St,Boston,east,10.00,9.55,7.99,170.54
1,TEA-SET,3,45.00,,,,,,,,
1,MUG,2,8.00,,,,,,,,
