pipe,from,to,length_ft,diameter_in,customers,flushed
Trunk,Tank,Square,2600,12,0,yes
Main-1,Square,Church,1200,8,18,
Main-2,Church,School,900,8,22,
Oak,School,Mill,1500,6,14,
Mill-Rd,Mill,Bridge,1100,6,9,
River,Bridge,Square,1400,6,12,
Elm,Church,Bridge,800,6,11,
Ridge-1,School,Ridge,3200,4,7,
Ridge-2,Ridge,Farm,2700,4,4,
Quarry,Mill,Quarry,600,2,3,
