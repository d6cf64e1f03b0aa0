logtemplates catalog 1
1	<value> \x00I\x00N\x00F\x00O\x00 \x00o\x00k\x00\r\x00
2	\x00
end
