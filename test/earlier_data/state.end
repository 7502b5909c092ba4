
3742840015 9308 8 3 7797
