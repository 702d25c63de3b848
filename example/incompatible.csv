aircraft,beside
A388,B77W
A388,A359
