# Out of the Bucket

A TCP server for a game of secret orders, in which crabs climb, brace and pull their way out of a bucket.
