{"log":"backup job started\n"}
{"log":"backup job finished\n"}
{"log":"backup  job   failed\n" }
{"log":"{\"level\":\"INFO\",\"msg\":\"sync is done\"}\n"}
{"log":"{\"level\":\"ERROR\",\"msg\":\"sync is done\"}\n"}
[1mINFO(B[m sync is done
[1mERROR(B[m sync   is done
[01;31m[KINFO[m[K sync is done
[01;31m[KERROR[m[K sync is	done
{"msg":"worker said \"all good\""}
{"msg":"worker said \"cache is warm\""}
{"msg":"worker said \"ready\""}
{"msg":"worker said \"queue drained now\""}
{"msg":"worker said \"disk ERROR.\""}
{"msg":"worker said \"[FAILED]\""}
10:00:00 処理終了　　
