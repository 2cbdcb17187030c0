module queryconsole

go 1.23
