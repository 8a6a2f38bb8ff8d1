# The Least Helpful Replica

A fake eventually consistent store for tests. It gives the most awkward answers that your chosen
guarantees allow, and finds which guarantees your code appears to need.
