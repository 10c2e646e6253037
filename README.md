# realism
A Stet package that compares generated traffic with a real recording, and shows where a load test is too easy.
