logtemplates catalog 1
1	a.INFO <text> b
2	search for "<text>" in [<list>]
end
