# Standing Orders for Clay Cups

A potters' cooperative's HTTP service, on Postgres. It turns tea stalls' standing orders into daily
deliveries, makes up breakage in kind, and bills only for sound cups.
