# reefer

Plans the movable walls and the load of a refrigerated trailer. examples/summer.json is a job.
