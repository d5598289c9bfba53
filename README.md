# Emissions Audit Sampler

An HTTP service that leads an auditor to source documents in proportion to the emissions they claim,
and projects the errors found onto the whole inventory.
