hydrant,at,flow_gpm
H1,Church,950
H2,School,850
H3,Mill,620
H4,Bridge,700
H5,Farm,240
