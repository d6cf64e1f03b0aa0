search for "red  shoes" in [1]
search for "[2] a\b" in [1, 2]
search for  "{3}" in [ a,b ]
search for "sign	in " in [c]
a.INFO {2} x  b
