{"machine":"ann-pc","players":["ann","bo"]}
{"tick":0,"confirmed":{"ann":"run"},"guessed":{"bo":"idle"},"state":{"ball":{"x":0.1},"score":0}}
{"tick":0,"confirmed":{"bo":"idle"}}
{"tick":1,"confirmed":{"ann":"run"},"guessed":{"bo":"idle"},"state":{"ball":{"x":0.1},"score":0}}
{"tick":1,"confirmed":{"ann":"run","bo":"kick"},"state":{"ball":{"x":0.2},"score":0}}
{"tick":2,"confirmed":{"ann":"run","bo":"idle"},"state":{"ball":{"x":0.3},"score":0}}
{"tick":3,"confirmed":{"ann":"run","bo":"idle"},"state":{"ball":{"x":0.3},"score":0}}
