// Works out what plays next as a listener moves through a talking book.
