order_id,sku,quantity,unit_price,ship_name,ship_street,ship_city,ship_region,ship_postcode,discount,tax,shipping,total
1005,MUG,2,8.00,Ed Kim,5 Fir St,Fresno,CA,93650,,1.28,4.99,22.27
