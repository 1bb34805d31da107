
3912014056 3618 13 2 1817
