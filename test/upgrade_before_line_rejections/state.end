
4053413464 9752 14 2 5457
