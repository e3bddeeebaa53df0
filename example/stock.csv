warehouse,region,sku,quantity
newark,east,MUG,10
newark,east,SENCHA,20
reno,west,MUG,3
reno,west,TEAPOT,1
