feature,kind,value,needs,load:catalog,load:stock
basket,required,,,40,80
recommendations,optional,30,,25,
bundles,optional,10,recommendations,10,
reviews,optional,5,,25,
stock-badges,optional,20,,,20
