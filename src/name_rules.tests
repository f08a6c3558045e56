expect classify("\u{e9}trier-3") is :name("\u{e9}trier-3")
expect classify(each("", "12", "1,2", "_a")) is :not_a_name
expect classify(each("root,7", "root,7;8", ",7")) is :has_separator(',')
