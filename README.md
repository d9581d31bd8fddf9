# seqview

A terminal browser for hundreds of aligned gene sequences.

    stet build
    tmp/main plants.fasta
