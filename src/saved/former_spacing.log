INFO:api:queue holds  5 jobs
INFO:api:queue holds 6	jobs 
ERROR:/users?id=5 gave up
ERROR:/users?id=6  gave up
[m/a=5 b
[m/a=6  b
[32m INFO[0m ping 3ms
[32m INFO[0m  ping 4ms
shop.WARN:... slow
shop.WARN :...  slow
[INFO/main] up
[INFO/main]  up