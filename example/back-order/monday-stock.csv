warehouse,region,sku,quantity
newark,east,MUG,5
newark,east,SENCHA,5
reno,west,TEAPOT,2
