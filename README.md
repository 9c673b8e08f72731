# What Your Gift Did

An HTTP service that tells each giver which of the parish's work their gifts paid for.
