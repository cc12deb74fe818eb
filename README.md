# Orchard Spray Guide Editions

An HTTP service that publishes each citrus grower's spray guide from several buyers' requirements.
