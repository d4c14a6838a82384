# Drama Licensing Windows

An HTTP service that books exclusive showing periods for television dramas, when each period's
dates can depend on another buyer's airings.
