order_id,sku,quantity,unit_price,ship_name,ship_street,ship_city,ship_region,ship_postcode,discount,tax,shipping,total,wait_reason
1003,SENCHA,1,6.00,Di Roy,4 Ash St,Salem,MA,01970,,,,,line 5: ship_name is blank
1004,TEAPOT,1,34.00,Cy Park,3 Pine Rd,Salem,MA,01970,,2.13,7.99,44.12,short of TEAPOT (needs 1 with 0 left)
