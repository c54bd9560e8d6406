<?xml version="1.0" encoding="UTF-8"?>
<SnowProfile xmlns="http://caaml.org/Schemas/SnowProfileIACS/v6.0.3">
  <timeRef><recordTime><TimeInstant>
    <timePosition>2026-12-04T09:30:00-07:00</timePosition>
  </TimeInstant></recordTime></timeRef>
  <locRef><name>North Bowl</name></locRef>
  <snowProfileResultsOf>
    <SnowProfileMeasurements dir="top down">
      <snowPackCond><hS><Components><height uom="cm">45.5</height></Components></hS></snowPackCond>
      <stratProfile>
        <Layer>
          <metaData><comment>name: Dec 4 hoar</comment></metaData>
          <depthTop uom="cm">0</depthTop><thickness uom="cm">1.5</thickness>
          <grainFormPrimary>SH</grainFormPrimary><hardness uom="">F</hardness>
        </Layer>
        <Layer>
          <depthTop uom="cm">1.5</depthTop><thickness uom="cm">24</thickness>
          <grainFormPrimary>DF</grainFormPrimary><hardness uom="">4F</hardness>
        </Layer>
        <Layer>
          <depthTop uom="cm">25.5</depthTop><thickness uom="cm">2</thickness>
          <grainFormPrimary>MFcr</grainFormPrimary><hardness uom="">K</hardness>
        </Layer>
        <Layer>
          <depthTop uom="cm">27.5</depthTop><thickness uom="cm">18</thickness>
          <grainFormPrimary>FC</grainFormPrimary><hardness uom="">4F</hardness>
        </Layer>
      </stratProfile>
      <stbTests>
        <ComprTest><noFailure/></ComprTest>
      </stbTests>
    </SnowProfileMeasurements>
  </snowProfileResultsOf>
</SnowProfile>
