# Stadium tips

An HTTP service on Postgres that shares each tip among the counter and kitchen staff who were working when its order was made.
