# Parcel title transfer registry

An HTTP land registry, written in Stet. SPEC.md describes it, and NOTES.md lists its rules.
