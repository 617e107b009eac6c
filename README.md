# Sushi Belt Freshness

An HTTP service that ages every plate on a sushi conveyor, and tells staff which to pull before another lap would take it past its limit.
