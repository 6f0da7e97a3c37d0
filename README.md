# durable
Gathers writes into shared flushes, and holds each reply until the copies that it asked for are safe.
