INFO:api:queue holds 5 jobs
INFO:api:queue holds  12 jobs
[31mERROR[0m ping took 900ms
shop.INFO: charge for order 7