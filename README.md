# label-pacer

Makes unrelated print commands share one speed limit. SPEC.md describes it.
