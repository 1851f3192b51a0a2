KНнX╙НБ²Н█W<рЙИ÷"┼LSоп╒	╦ш┴