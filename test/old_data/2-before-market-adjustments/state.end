
4022229018 27253 5 3 26880
