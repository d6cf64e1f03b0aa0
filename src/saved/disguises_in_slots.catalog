logtemplates catalog 1
1	{"log":"backup job <word>"}
2	{"log":"{\\"level\\":\\"<word>",\\"msg\\":\\"sync is done\\"}\\n"}
3	\x1b[1m<word>(B\x1b[m sync is done
4	\x1b[01;31m\x1b[<word>\x1b[m\x1b[K sync is done
5	{"msg":"worker said \\"<text>""}
6	<time> 処理終了　　
end
