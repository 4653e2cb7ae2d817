# A made-up viaduct with a pier every 32 m: 640 m of straight, then 900 m at a radius of 7000 m
# between transitions of 540 m. The noise is 1 mm, and piers 27, 55 and 56 are out of place.
# north,east,left,right
3512000.0000,486000.0000,0.010,0.010
3512014.5147,486028.5188,0.010,0.010
3512029.0306,486057.0371,0.010,0.010
3512043.5449,486085.5561,0.010,0.010
3512058.0595,486114.0750,0.010,0.010
3512072.5750,486142.5934,0.010,0.010
3512087.0891,486171.1125,0.010,0.010
3512101.6063,486199.6300,0.010,0.010
3512116.1205,486228.1491,0.010,0.010
3512130.6363,486256.6674,0.010,0.010
3512145.1515,486285.1860,0.010,0.010
3512159.6660,486313.7049,0.010,0.010
3512174.1807,486342.2237,0.010,0.010
3512188.6956,486370.7425,0.010,0.010
3512203.2106,486399.2611,0.010,0.010
3512217.7241,486427.7805,0.010,0.010
3512232.2404,486456.2986,0.010,0.010
3512246.7577,486484.8161,0.010,0.010
3512261.2712,486513.3355,0.010,0.010
3512275.7870,486541.8538,0.010,0.010
3512290.3020,486570.3725,0.010,0.010
3512304.8141,486598.8926,0.010,0.010
3512319.3216,486627.4151,0.010,0.010
3512333.8137,486655.9454,0.010,0.010
3512348.2791,486684.4893,0.010,0.010
3512362.7161,486713.0475,0.010,0.010
3512377.1147,486741.6251,0.010,0.010
3512391.4497,486770.2347,0.010,0.010
3512405.7626,486798.8553,0.010,0.010
3512419.9970,486827.5151,0.010,0.010
3512434.1624,486856.2090,0.010,0.010
3512448.2492,486884.9416,0.010,0.010
3512462.2492,486913.7165,0.010,0.010
3512476.1596,486942.5350,0.010,0.010
3512489.9660,486971.4033,0.010,0.010
3512503.6623,487000.3241,0.010,0.010
3512517.2402,487029.3006,0.010,0.010
3512530.6953,487058.3343,0.010,0.010
3512544.0148,487087.4305,0.010,0.010
3512557.2056,487116.5853,0.010,0.010
3512570.2603,487145.8013,0.010,0.010
3512583.1806,487175.0770,0.010,0.010
3512595.9685,487204.4107,0.010,0.010
3512608.6213,487233.8029,0.010,0.010
3512621.1388,487263.2531,0.010,0.010
3512633.5223,487292.7598,0.010,0.010
3512645.7716,487322.3225,0.010,0.010
3512657.8855,487351.9409,0.010,0.010
3512669.8619,487381.6152,0.010,0.010
3512681.7049,487411.3430,0.010,0.010
3512693.4117,487441.1247,0.010,0.010
3512704.9802,487470.9604,0.010,0.010
3512716.4155,487500.8474,0.010,0.010
3512727.7111,487530.7874,0.010,0.010
3512738.8703,487560.7786,0.010,0.010
3512749.9178,487590.8112,0.010,0.010
3512760.7920,487620.9070,0.010,0.010
3512771.5252,487651.0533,0.010,0.010
3512782.1355,487681.2430,0.010,0.010
3512792.6068,487711.4812,0.010,0.010
3512802.9401,487741.7669,0.010,0.010
3512813.1323,487772.1003,0.010,0.010
3512823.1896,487802.4787,0.010,0.010
3512833.1046,487832.9039,0.010,0.010
3512842.8828,487863.3733,0.010,0.010
3512852.5214,487893.8872,0.010,0.010
3512862.0204,487924.4448,0.010,0.010
3512871.3891,487955.0426,0.010,0.010
3512880.6341,487985.6780,0.010,0.010
3512889.7653,488016.3475,0.010,0.010
3512898.7866,488047.0496,0.010,0.010
3512907.7098,488077.7803,0.010,0.010
3512916.5435,488108.5368,0.010,0.010
3512925.2940,488139.3171,0.010,0.010
3512933.9705,488170.1184,0.010,0.010
3512942.5828,488200.9377,0.010,0.010
3512951.1352,488231.7736,0.010,0.010
3512959.6433,488262.6218,0.010,0.010
3512968.1061,488293.4825,0.010,0.010
3512976.5399,488324.3511,0.010,0.010
3512984.9442,488355.2278,0.010,0.010
3512993.3368,488386.1076,0.010,0.010
3513001.7198,488416.9900,0.010,0.010
3513010.1055,488447.8718,0.010,0.010
3513018.4907,488478.7536,0.010,0.010
3513026.8711,488509.6367,0.010,0.010
3513035.2573,488540.5183,0.010,0.010
3513043.6408,488571.4006,0.010,0.010
3513052.0234,488602.2832,0.010,0.010
3513060.4063,488633.1657,0.010,0.010
3513068.7910,488664.0476,0.010,0.010
3513077.1740,488694.9301,0.010,0.010
3513085.5596,488725.8118,0.010,0.010
3513093.9397,488756.6950,0.010,0.010
3513102.3251,488787.5768,0.010,0.010
3513110.7086,488818.4592,0.010,0.010
3513119.0917,488849.3416,0.010,0.010
3513127.4758,488880.2237,0.010,0.010
3513135.8594,488911.1060,0.010,0.010
3513144.2441,488941.9880,0.010,0.010
3513152.6269,488972.8705,0.010,0.010
