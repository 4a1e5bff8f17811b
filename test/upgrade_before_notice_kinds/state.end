
3758182160 17591 15 3 6718
