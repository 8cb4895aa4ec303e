# xmpnorm

Rewrites an XMP sidecar (ISO 16684-1) in one canonical form, so that files can be compared.
