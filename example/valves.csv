valve,pipe,at,position,broken
V1,Main-1,Square,open,
V2,Main-2,Church,open,
V3,Oak,School,open,yes
V4,Oak,Mill,open,
V5,Mill-Rd,Bridge,open,
V6,River,Square,open,
V7,River,Bridge,open,
V8,Elm,Church,closed,
V9,Ridge-1,School,open,
