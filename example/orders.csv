order_id,sku,quantity,unit_price,ship_name,ship_street,ship_city,ship_region,ship_postcode,discount,tax,shipping,total
1001,TEA-SET,1,45.00,Ann Lee,1 Elm St,Boston,MA,02108,5.00,3.25,7.99,63.24
1001,SENCHA,2,6.00,,,,,,,,,
1002,MUG,2,8.00,Bo Diaz,"22 Oak Ave, Apt 4",Fresno,CA,93650,,1.28,4.99,22.27
1003,SENCHA,1,6.00,,,,,,,,,
1004,TEAPOT,1,34.00,Cy Park,3 Pine Rd,Salem,MA,01970,,2.13,7.99,44.12
