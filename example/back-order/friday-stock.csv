warehouse,region,sku,quantity
newark,east,MUG,3
newark,east,SENCHA,3
reno,west,TEAPOT,1
