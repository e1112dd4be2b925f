# Nightly Task Staggerer

An HTTP service that gives each machine start times for its daily chores, so that shared storage
and networks aren't hit all at once.
