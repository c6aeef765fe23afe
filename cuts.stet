// Plans a performance's camera shots on musical beats.
