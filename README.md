# Remote deposit intake

An HTTP service to which a credit union's members upload photographs of checks. SPEC.md describes it.
