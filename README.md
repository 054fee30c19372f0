# Scorer Table Reconciler

An HTTP service that reconciles two basketball scorers' live entries into one official record.
