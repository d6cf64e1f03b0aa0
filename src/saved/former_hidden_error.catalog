logtemplates catalog 1
1	INFO:api:queue holds <int> jobs
2	\x1b[<value>[<quantity> ping took <quantity>
3	shop.INFO: charge for order <int>
end
